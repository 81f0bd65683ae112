// A partly reliable transport for live sound and pictures.

pub module
