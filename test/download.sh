#!/bin/sh
# Runs README.md's commands for downloading every file, as they're written there, on the built server.
set -eu
export LC_ALL=C

fail() {
  echo "$1. The commands ended with status $status, left [$(left)], and said: $(cat said)" >&2
  exit 1
}

awk '/^To download every file/ { found = 1 } found && /^    / { print substr($0, 5); seen = 1; next }
  seen { exit }' "$(dirname "$0")/../README.md" > commands
[ -s commands ]

token=0123456789abcdef0123456789abcdef
export STAFF="Authorization: Bearer $token" REQUEST
DATA="$PWD/data" STAFF_TOKENS=sam:$token "$PROGRAM" > log 2>&1 &
server=$!
trap '[ -z "$server" ] || kill $server' EXIT
curl -fs --retry 30 --retry-delay 1 --retry-connrefused "$URL/healthz" > /dev/null
mkdir sent

new_request() {
  id=$(curl -fsS "$URL/requests" -H "$STAFF" --json '{"title": "Scans", "slots": [
    {"name": "A", "keywords": ["a"]}, {"name": "B", "keywords": ["b"]}]}' | jq -r .id)
  REQUEST=$URL/requests/$id
}

# Uploads a PDF named $1 of $2 bytes, and keeps it in sent/ under the tidy name $3.
upload() {
  { echo %PDF-1.7 && cat /dev/urandom; } | head -c "$2" > "sent/$3"
  curl -fsS "$REQUEST/files?name=$1" -H "$STAFF" --data-binary "@sent/$3" > /dev/null
}

# Prints the path of the server's copy of a file, which it stores with checksums between its parts.
stored_copy() {
  for blob in data/blobs/*; do
    if [ -f "$blob" ] && cmp -s -n 24 "$blob" "sent/$1"; then echo "$blob"; fi
  done
}

overwrite() { printf XXXX | dd of="$1" bs=1 seek="$2" conv=notrunc 2> /dev/null; }

empty_folder() { rm -rf folder && mkdir folder; }

left() { echo $(ls -A folder); }

download() {
  status=0
  (cd folder && sh ../commands) > said 2>&1 || status=$?
}

# Expects just these files, byte for byte.
expect_files() {
  [ "$(left)" = "$*" ] || fail "The folder should hold just [$*]"
  for name; do cmp -s "folder/$name" "sent/$name" || fail "$name should be as it was sent"; done
}

expect_success() { [ $status = 0 ] && [ ! -s said ] || fail "Nothing should fail"; }

expect_failure_of() {
  [ $status != 0 ] || fail "The status shouldn't be 0"
  for what; do grep -i failed said | grep -qF "$what" || fail "They should say that $what failed"; done
}

expect_no_report() {
  empty_folder && download
  expect_failure_of "the report"
  expect_files
}

echo "a request with no files"
new_request
empty_folder && download
expect_success
expect_files

echo "two good files"
upload a.pdf $((8 << 20)) 01-a.pdf
upload b.pdf 100 02-b.pdf
empty_folder && download
expect_success
expect_files 01-a.pdf 02-b.pdf

echo "a file that's damaged 6 MiB in"
overwrite "$(stored_copy 01-a.pdf)" $((6 << 20))
empty_folder && download
expect_failure_of 01-a.pdf
expect_files 02-b.pdf

echo "pasting them into a terminal, which stays open and gets their status"
empty_folder
{ cat commands && echo 'echo $? > ../status'; } |
  (cd folder && HISTFILE= setsid -w bash --norc -i) > said 2>&1
status=$(cat status)
expect_failure_of 01-a.pdf
expect_files 02-b.pdf

echo "a failure where there's a good copy from before"
cp sent/01-a.pdf folder && download
expect_failure_of 01-a.pdf
expect_files 01-a.pdf 02-b.pdf

echo "every set of files, failing in each way"
new_request
upload a.pdf 1500000 01-a.pdf
upload caf%C3%A9.pdf 100 leftover-2-café.pdf
upload b.pdf 100 rejected-3-b.pdf
upload empty 0 leftover-4-empty
curl -fsS -X PUT "$REQUEST/files/3/rejection" -H "$STAFF" --json '{"reason": "Old"}' > /dev/null
cp -R data/blobs intact

for harm in overwritten cut_short missing; do
  for set in 0 1 2 3 4 5 6 7; do
    good= bad= bit=1
    for name in 01-a.pdf leftover-2-café.pdf rejected-3-b.pdf; do
      if [ $((set & bit)) = 0 ]; then
        good="$good $name"
      else
        bad="$bad $name" blob=$(stored_copy $name) size=$(wc -c < sent/$name)
        case $harm in
          overwritten) overwrite "$blob" $((size - 4)) ;;
          cut_short) truncate -s $((size - 1)) "$blob" ;;
          missing) rm "$blob" ;;
        esac
      fi
      bit=$((bit * 2))
    done

    empty_folder && download
    if [ -z "$bad" ]; then expect_success; else expect_failure_of $bad; fi
    expect_files $(printf '%s\n' $good leftover-4-empty | sort)
    for name in $good; do ! grep -qF $name said || fail "$name didn't fail"; done
    cp -R intact/. data/blobs
  done
done

echo "a folder that has a file's name"
empty_folder && mkdir folder/01-a.pdf && download
expect_failure_of 01-a.pdf
rmdir folder/01-a.pdf
expect_files leftover-2-café.pdf leftover-4-empty rejected-3-b.pdf

echo "a reply that claims success but isn't the file, as a proxy's page might"
mkdir proxy
cat > proxy/curl << END
#!/bin/sh
case "\$*" in */files/1*) set -- --head "\$@" ;; esac
exec "$(command -v curl)" "\$@"
END
chmod +x proxy/curl
(PATH=$PWD/proxy:$PATH && empty_folder && download && expect_failure_of 01-a.pdf)
expect_files leftover-2-café.pdf leftover-4-empty rejected-3-b.pdf

echo "a wrong token, a request that doesn't exist, and replies that aren't a report"
(STAFF="Authorization: Bearer ${token}0" && expect_no_report)
for REQUEST in "$URL/requests/nothing" "$URL/requests" "$URL/healthz" "$REQUEST/summary" \
  "$REQUEST/files/4"; do
  expect_no_report
done

echo "a server that has stopped"
new_request
kill $server && wait $server
server=
expect_no_report
