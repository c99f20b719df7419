# Compound Word Shuffleboard

A web page, written in Stet. SPEC.md has the brief.
