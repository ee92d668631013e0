# Poems Left at the Waterfall

A web page, written in Stet. SPEC.md says what it is to be.
