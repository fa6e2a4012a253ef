li > .badge { align-self: center }
small { overflow-wrap: anywhere }
