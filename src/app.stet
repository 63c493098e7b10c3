// The program's state. This module knows nothing about the screen.

pub data App { lines: List<Text> }
