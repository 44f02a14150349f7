/* A path that fits on a line is kept whole. */
.path { display: inline-block; max-width: 100%; vertical-align: top; text-decoration: inherit }
