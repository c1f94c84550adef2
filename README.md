# Planned and Aired

An HTTP service that lines up a television channel's actual playout against its schedule, and totals the commercials that ran whole, clipped, moved or never.
