// Sliding Loss Repair Stream: mixes repair packets into a one-way stream, and rebuilds lost packets
// at the far end.

pub module

import ./sender
import ./settings

pub type SendError = sender.SendError

pub type BadSetting = settings.BadSetting

pub type Sender = sender.Sender
pub type SenderSettings = settings.SenderSettings
