// A partly reliable transport for live sound and pictures.

pub module

import ./core/inbox
import ./core/media
import ./core/receiver

pub type Track = media.Track
pub type Stretch = media.Stretch
pub type Content = media.Content
pub type FrameId = media.FrameId
pub type Serial = media.Serial
pub type Frame = media.Frame

pub type Limits = media.Limits
pub type PacketSize = media.PacketSize
pub type FrameCount = media.FrameCount
pub type ByteCount = media.ByteCount

pub type Receiver = receiver.Receiver
pub type Delivery = media.Delivery
pub type MissingSound = receiver.MissingSound
pub type BadPacket = inbox.BadPacket
