# Notes

## Open questions
- **May a picture need a sound frame, or the reverse?** Not here. Sound and pictures are two tracks, and a frame needs only frames of its own. Otherwise a word could wait for a picture's repair.
- **Is sound that arrives late "undelivered"?** Here it is, since nobody heard it. It's on the clerk's list, though the decoder still gets it.
- **Is silence sound?** The receiver can't tell a pause from a loss, so any time that no frame covers is listed. A caller sends an empty frame for a pause.
- **When do frames "justify the cost"?** The spec gives no price. Sound always does. A picture's repair may cost 4 packets for each picture that it rescues, which the caller can change, or up to the cost of a fresh picture if the newest picture depends on it.

## Rules that must always hold
1. Nobody is handed a frame before they've been handed every frame that it needs.
2. Nothing is resent when its predicted arrival is past every deadline that it could serve.
3. No picture is repaired while sound is waiting for repair.
4. The clerk's list has every stretch of sound that wasn't delivered in time, and nothing else.
5. The sender never stores more than its limits, however long the other end is silent.
6. A frame is delivered at most once, with the bytes that were sent.
