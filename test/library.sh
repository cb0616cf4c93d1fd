#!/bin/sh
# Uses the library as another project would: from a copy that `stet add` has made.
set -eu

project=$(cd "$(dirname "$0")/.." && pwd)
stet new user tool empty > /dev/null
cd user
stet add "$project/src/batch" insurer/batch

sed 's|^import /src/batch/|import insurer/batch/|' "$project/examples/weekend.stet" > src/main.stet
stet run src/main.stet > out
cat > expected <<'END'
premiums 2027-01-09..2027-01-11 (waits for 0)
reserves 2027-01-09 (waits for 1)
reserves 2027-01-10 (waits for 1)
reserves 2027-01-11 (waits for 1)
END
diff expected out
