# scores

A Stet package for scores that depend on which yes-no switches are on.
