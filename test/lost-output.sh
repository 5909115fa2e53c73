#!/bin/sh
# A statement that couldn't be written mustn't look like a success.
if [ ! -w /dev/full ]; then
  echo "there's no /dev/full" > "$SKIP_FILE"
  exit 0
fi

echo '{"name": "Oak Street", "sessions": {}}' > center.json
echo '{"name": "Okafor", "period": {"first": "2027-01-04", "last": "2027-01-10"}, "children": []}' \
  > family.json
"$PROGRAM" center.json family.json > /dev/full 2> errors
[ $? -eq 3 ] && grep -q "the output is incomplete" errors
