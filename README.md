# slr: Sliding Loss Repair Stream

A library for C programs that mixes repair packets into a one-way stream, and rebuilds lost packets at the far end.
