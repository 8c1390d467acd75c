/* The look cuts a list's notes to one line, and this one says what isn't known. */
.suggestions small { white-space: normal; }
