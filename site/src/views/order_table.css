/* A long note would otherwise push the order and its cost out of sight. */
.need { white-space: normal }
