# A mistake has been sent before it's undone, so the old settings need a new version.
device a
set a high 8
sync a
sleep a
set a high 80

# The sensor sleeps, but a repeat of its last report draws the update.
deliver a 5
undo a

# That update can't be recalled. Its report draws the right settings, which then stay.
wake a
deliver a 6
deliver a 8
deliver a 9
deliver a 10
deliver a 6
show
