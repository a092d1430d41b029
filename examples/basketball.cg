# A score bug for basketball. README.md gives the format.
screen 48 2

template home 0 0 right
  step 1 "▌____________ "

template away 14 0 right
  step 1 "│____________ "

# The separator winks while the clock runs.
template game_clock 28 0 right
  step 12 "│ ______ ·"
  step 13 "│ ______  "

template shot_clock 38 0 right
  step 1 "│ ____ ▐"

template sponsor 0 1 center
  step 25 "▌ ›   ___________________________________   ‹ ▐"
  step 25 "▌   › ___________________________________ ‹   ▐"

# This covers the middle of the sponsor's line.
template alert 16 1 center
  step 1 "[ ___________ ]"
