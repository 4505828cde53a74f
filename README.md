# doptimal
A Stet package that chooses the most informative runs for an experiment, by coordinate exchange.
