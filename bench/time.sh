#!/bin/sh
# Times PROGRAM on the loads that bench/load.stet makes up, and prints a checksum of each report.
#
#   bench/time.sh PROGRAM FOLDER
#
# The first run makes the files, which take 9 GB, in FOLDER. Run it from the project's top.
set -eu
program=$1
folder=$2

if [ ! -e "$folder/complete" ]; then
  mkdir -p "$folder"
  stet build bench/load.stet -o "$folder/load"
  for n in 0 1 2 3; do "$folder/load" genome $n > "$folder/g$n.fa"; done
  for n in 0 1 2 3 4 5 6 7; do "$folder/load" reads $n > "$folder/v$n.fq"; done
  printf '%s\0' "$folder"/v?.fq | xargs -0 -n 1 -P 4 gzip -kf
  touch "$folder/complete"
fi

measure() {
  label=$1
  shift
  env time -f "$label: %e s, %U s user, %S s system, %M KB" "$program" "$@" | cksum
}

measure "gzipped" "$folder"/v?.fq.gz
measure "gzipped, 256M" --memory 256M "$folder"/v?.fq.gz
measure "gzipped, quality 20" --min-quality 20 "$folder"/v?.fq.gz
measure "plain, 16G" --memory 16G "$folder"/v?.fq
measure "assembled" --min-count 1 "$folder"/g?.fa
