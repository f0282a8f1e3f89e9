# Next Participant's Condition

A watcher that judges from growing trial files who really completed an experiment, and keeps each
booth's next assignment balanced.
