#!/bin/sh
# Checks that the built server keeps a record on a real disk when it's killed, and stops cleanly.
set -e
token=ann-0123456789abcdef
trap 'kill "$server" 2>/dev/null || true' EXIT

start() {
  EDITOR_TOKENS="ann:$token" "$PROGRAM" >>server.log 2>&1 &
  server=$!
  curl -fsS -o /dev/null --retry 30 --retry-delay 1 --retry-all-errors "$URL/healthz" 2>/dev/null
}

put_credential() {
  curl -sS -o /dev/null -w '%{http_code}' -X PUT -H "Authorization: Bearer $token" \
    --json '{"issuer":"Root CA","valid_from":"2020-01-01T00:00:00Z","expires_at":"2030-01-01T00:00:00Z"}' \
    "$URL/credentials/old"
}

start
test "$(put_credential)" = 201
kill -KILL "$server"
wait "$server" || true

start
test "$(put_credential)" = 200
kill -TERM "$server"
wait "$server"
