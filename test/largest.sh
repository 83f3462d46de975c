#!/bin/sh
set -e
# Runs the longest passage across the whole chart, with the largest height, range and period.

cat > harbor <<END
fog: 100M
course: 0:00 -100000,-100000  120:00 0,-20000  240:00 100000,100000
land North: 4999m -100000,100000 -100000,50000 -50000,100000
land South: 5000m 100000,-100000 100000,-50000 50000,-100000
beacon Hidden: -100000,100000 Fl 300s 5000m 100M
beacon Busy: 90000,100000 VQ(590) Y 300s 5000m 100M
choices Busy: VQ(400) 300s Q(290) 300s VQ
END
for n in $(seq 1 30); do
  echo "buoy No. $n: $((n * 3000)),$((n * 3000 + n % 7 * 1400)) Fl($n) $((n * 10))s 100M" >> harbor
  echo "choices No. $n: Fl($((n + 1))) $((n * 10))s Oc($n) $((n * 10))s" >> harbor
done

"$PROGRAM" harbor out > summary
grep -q '31 of 32 lights seen' summary
grep -q 'is the Busy beacon' out/answers.txt
grep -q 'VQ(400) Y 300s .* Q(290) Y 300s .* VQ Y' out/questions.txt
for picture in out/view.svg out/chart.svg; do
  [ "$(tail -n 1 "$picture")" = '</svg>' ]
done

"$PROGRAM" harbor short --within 239:59 > summary
grep -q '18 of 18 questions in' summary
grep -q 'Sailing on to' short/view.svg
