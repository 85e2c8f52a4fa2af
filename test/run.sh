#!/bin/sh
# Plays whole games through the built program, $PROGRAM.
set -e

# Passing leaves all the work to the rivals, and bidding nothing makes the longest route there is.
for answer in pass 0 100 9223372036854775807; do
  for seed in 0 1 2 3 4294967295 18446744073709551615; do
    for job in 1 2 3 4 5 6 7 8 9 10 11 12; do
      printf 'jobs\nquote %s\nquote 12\nroute\nroute ox\nroute swift\nmap\nscore\n%s\n' "$job" "$answer"
    done > in
    "$PROGRAM" --seed "$seed" < in > out
    [ "$(grep -c ' moves* [A-Za-z]* into ' out)" = 12 ]
    [ "$(grep -c '^The score after ' out)" = 12 ]
    tail -1 out | grep -q ' the day, with '
  done
done

# Every job is won if it can be, and then offered: at once, or all together from the longest route.
for first_offers in 2 12; do
  for most in 0 100 9223372036854775807; do
    for seed in 0 1 30 72 18446744073709551615; do
      for job in 1 2 3 4 5 6 7 8 9 10 11 12; do
        if [ "$job" -ge "$first_offers" ]; then
          for offered in 1 2 3 4 5 6 7 8 9 10 11 12; do
            printf 'offer %s\noffer %s %s\n' "$offered" "$offered" "$most"
          done
        fi
        printf 'jobs\nmap\nscore\n0\n'
      done > in
      "$PROGRAM" --seed "$seed" < in > out
      [ "$(grep -c ' moves* [A-Za-z]* into ' out)" = 12 ]
      [ "$(grep -c '^The score after ' out)" = 12 ]
      [ "$(grep -c '^The bids: ' out)" -gt 12 ]
      [ "$(grep -c ' takes over job ' out)" = "$(grep -c ' took over job ' out)" ]
      tail -1 out | grep -q ' the day, with '
    done
  done
done

"$PROGRAM" < /dev/null | grep -q 'You leave before'
"$PROGRAM" --help | grep -q -- --seed
