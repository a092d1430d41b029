# Builds the bug, puts it on air and starts both clocks. The shot clock follows the game clock, so a
# whistle is just `stop game`, and a new possession `reset shot`. The game clock shows tenths in its
# last minute, and the shot clock in its last five seconds.
layer home home
layer away away
layer game game_clock
layer shot shot_clock
layer sponsor sponsor
text home HAWKS  0
text away OTTERS  0
text sponsor Brought to you by Café Núñez
clock game down 12:00
clock shot down 24
follow shot game hide
tenths game 60
tenths shot 5
on sponsor
on home
on away
on game
on shot
start game
start shot
