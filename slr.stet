// Sliding Loss Repair Stream: mixes repair packets into a one-way stream, and rebuilds lost packets
// at the far end.

pub module

// A panic would abort the C program, and lose the rest of its pass.
must not panic

import ./output
import ./receiver
import ./sender
import ./settings
import ./want_list

pub type RepairRate = settings.RepairRate

pub type SenderSettings = settings.SenderSettings
pub type ReceiverSettings = settings.ReceiverSettings
pub type BadSetting = settings.BadSetting

pub type Sender = sender.Sender
pub type SendError = sender.SendError

pub type Receiver = receiver.Receiver
pub type Refusal = receiver.Refusal
pub type Event = output.Event
pub type Chunk = output.Chunk
pub type Gap = output.Gap

pub type ListContents = want_list.ListContents
pub type WantedRange = want_list.WantedRange
pub type ListError = want_list.ListError
