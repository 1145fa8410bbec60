/* The address is all that the board has to go by, so it wraps, and the buttons make room for it. */
.applicant { flex: 1 1 16rem }
.applicant small { white-space: normal; overflow-wrap: anywhere }
.applicant + .row { flex: none }
