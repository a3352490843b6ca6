#!/bin/sh
# Tries the built program, $PROGRAM, on files that a simulated disk doesn't have.
set -e

echo 'census "Test" question acres "Acres?" number' > rules
mkdir forms
printf -- '--b\r\nContent-Disposition: form-data; name="acres"\r\n\r\n\r\n--b--\r\n' > forms/blank
cp forms/blank "forms/$(printf 'odd\377\033name')"
ln -s ../rules forms/link
mkfifo forms/pipe
truncate -s 4G forms/huge

code=0
"$PROGRAM" rules forms > out 2> err || code=$?
test "$code" = 1
grep -qxF '5 files: 2 checked, 3 set aside.' out
grep -qxF '2 farms: 2 to call.' out
grep -qF 'huge: oversized' out
grep -q "link: .* isn't a plain file" out
grep -q "pipe: .* isn't a plain file" out
grep -qxF 'Form: odd��name' out

code=0
"$PROGRAM" rules forms > /dev/full 2> err || code=$?
test "$code" = 3
grep -qF 'the output is incomplete' err
