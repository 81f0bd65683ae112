// A partly reliable transport for live sound and pictures. It resends a lost packet only when it
// can still arrive in time, and the frames that depend on it justify the cost.
//
// Give frames to a Sender, pass each end's packets to the other, and take frames and the list of
// missing sound from the Receiver. Neither end reads a clock or a socket. README.md has an example.

pub module

import ./core/inbox
import ./core/media
import ./core/outbox
import ./core/pacer
import ./core/policy
import ./core/receiver
import ./core/sender

pub type Track = media.Track
pub type Stretch = media.Stretch
pub type Content = media.Content
pub type FrameId = media.FrameId
pub type Serial = media.Serial
pub type Frame = media.Frame

pub type Limits = media.Limits
pub type PacketSize = media.PacketSize
pub type FrameCount = media.FrameCount
pub type ByteCount = media.ByteCount

pub type Sender = sender.Sender
pub type Options = sender.Options
pub type Rate = pacer.Rate
pub type Price = policy.Price
pub type Counts = outbox.Counts
pub type Refused = outbox.Refused

pub type Receiver = receiver.Receiver
pub type Delivery = media.Delivery
pub type MissingSound = receiver.MissingSound
pub type BadPacket = inbox.BadPacket
