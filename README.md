# captionlog

A log for live captions that switches between two disks when one hesitates, and stitches one
transcript together after a crash.
