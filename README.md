# Huddles After the Standup

An HTTP service that books the follow-up conversations raised in a daily team meeting, runs them side by side, and lets people go as early as it can.
