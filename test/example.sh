#!/bin/sh
# Runs README.md's example on a free port, and checks that it prints what README.md shows.
set -eu
project=$(dirname "$0")/..

python3 -m http.server "$PORT" --bind 127.0.0.1 --directory "$project/example" > /dev/null 2>&1 &
trap 'kill $!' EXIT
for _ in $(seq 100); do
  python3 -c "import socket; socket.create_connection(('127.0.0.1', $PORT))" 2> /dev/null && break
  sleep 0.1
done

sed "s/:8000/:$PORT/" "$project/example/feeds.json" > feeds.json
"$PROGRAM" > printed

# The first line has the date, so it's left out.
sed -n '/^Morning digest 1,/,/^```/p' "$project/README.md" | sed '1d;$d' > shown
sed 1d printed | diff shown -
