#!/bin/sh
# An importer that reads a Mapper's memory without going through the layer mustn't compile.
set -eu

mkdir -p tmp
trap 'rm -f tmp/misuse.stet' EXIT

check_device_read_on() {
  cat > tmp/misuse.stet <<END
import vcache { Frame, Geometry, Mapper, Page }

fn main() {
  var mapper = Mapper.new(Geometry { pages: 1, frames: 1, colors: 1 }), word = [u8(0); 6]
  mapper.reuse(Page(0), Frame(0))
  $1.device_read(Frame(0), 0, edit word)
  Console.print(word.utf8_lossy())
}
END
  stet check tmp/misuse.stet 2>&1
}

check_device_read_on mapper

if report=$(check_device_read_on mapper.machine); then
  echo "an importer can reach a Mapper's machine"
  exit 1
fi

echo "$report"
echo "$report" | grep -q 'error: private-field'
