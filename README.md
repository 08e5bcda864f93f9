# dwell
Turns lists of status changes into stays, revisits and head counts at any moment, with clocks that run only in the states that you choose.
