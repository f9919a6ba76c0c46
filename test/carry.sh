# sh carry.sh PLAN FOLDER
#
# Rewrites the folder's counters.csv and trains.csv from a plan's closing table, ready for the next
# month. Names can't have spaces or commas, and trains.csv has to begin with its train and class.
# The other scripts share this. It has no #! line, since it isn't a test itself.
set -eu

closing=$(sed "1,/^At the month's end/d" "$1" | sed 1d)
test -n "$closing" || { echo "$1 has no closing counters" >&2; exit 1; }

trains=$(printf '%s\n' "$closing" | awk '
  BEGIN { print "train,class,station" }
  NR == FNR { split($0, cells, ","); class[cells[1]] = cells[2]; next }
  !seen[$1]++ { print $1 "," class[$1] "," $2 }' "$2/trains.csv" -)
printf '%s\n' "$trains" > "$2/trains.csv"

printf '%s\n' "$closing" | awk '
  BEGIN { print "train,inspection,km,done" }
  { print $1 "," $3 "," $5 "," $4 }' > "$2/counters.csv"
