#!/bin/sh
# Compares the sizes that are found for wide inputs with the smallest known. A search that skips too
# much, or corrections that are less accurate, would still pass every check of the outputs.
# If a change finds smaller designs, record them here.
set -eu

# Each line has the arguments, and then the bits for one table, for two, and so on.
cat > expected <<'END'
recip 12 12: 22528 3584 2304 1792
recip 16 16: 491520 31744 15360 12032
recip 20 20: 9961472 237568 110592 74752
recip 20 32: 32505856 6160384 5111808 4685824
sqrt 12 12: 22528 1792 992 744
sqrt 16 16: 491520 15872 6912 4768
sqrt 20 20: 9961472 126976 47104 28800
sqrt 20 32: 32505856 3211264 2228224 1949696
rsqrt 12 12: 22528 2048 1472 1120
rsqrt 16 16: 491520 21504 10752 7552
rsqrt 20 20: 9961472 200704 68608 45568
rsqrt 20 32: 32505856 4456448 3342336 2871296
cbrt 12 12: 11264 1600 928 696
cbrt 16 16: 245760 14336 6528 4640
cbrt 20 20: 4980736 118784 39936 27392
cbrt 20 32: 32505856 3211264 2097152 1720320
log2 12 12: 49152 3968 2080 1664
log2 16 16: 1048576 31744 16640 11776
log2 20 20: 20971520 253952 104448 68608
log2 20 32: 33554432 6422528 4423680 4210688
exp2 12 12: 49152 3584 1984 1504
exp2 16 16: 1048576 26624 13056 10176
exp2 20 20: 20971520 229376 83968 56320
exp2 20 32: 33554432 5570560 3964928 3571712
sin 12 12: 49152 4352 2880 2368
sin 16 16: 1048576 40960 19968 15744
sin 20 20: 20971520 303104 133120 89088
sin 20 32: 33554432 6684672 5636096 5324800
recip 20 8: 1792 416 336 304
recip 20 20 --tables 3: 9961472 237568 110592
log2 18 24 --word 8: 6291456 655360 327680 278528
exp2 20 16 --word 16: 2097152 81920 32768 20480
sqrt 16 14 --tables 6: 106496 6912 3072 2176 1920 1824
END

cut -d : -f 1 expected | while read -r arguments; do
  "$PROGRAM" $arguments > listing
  sizes=$(awk '/^# +[0-9]/ { printf " %s", $3 }' listing)
  echo "$arguments:$sizes"

  # The tables that are printed are the last, and smallest, of those.
  [ "$(tail -n 1 listing)" = "total size=${sizes##* }" ]
done > found

diff expected found
