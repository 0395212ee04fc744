#!/bin/sh
# Builds the programs that the scripts run. Run it from the project's top:
#
#   hosts/support/build.sh FOLDER
set -eu

stet build --lib c slr.stet -o "$1/slr"
for program in pass tests; do
  cc -O2 -Wall -Wextra -Werror -iquote "$1/slr" "hosts/c/$program.c" "$1/slr/libslr.a" -pthread \
    -o "$1/$program"
done
stet build hosts/support/make_list.stet --dev -o "$1/make_list"
