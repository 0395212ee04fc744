#!/bin/sh
# Runs hosts/c/tests.c, which tests the built library without the sample.
. hosts/support/cases.sh

tests
