li > .badge { align-self: center }
