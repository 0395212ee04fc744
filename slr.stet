// Sliding Loss Repair Stream: mixes repair packets into a one-way stream, and rebuilds lost packets
// at the far end.

pub module
