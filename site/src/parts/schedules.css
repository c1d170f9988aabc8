/* The look keeps a list's lines to one row each, which would cut off the breaks. */
.schedules div, .schedules small { white-space: normal }
