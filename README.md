# Streets Around a Roundabout

A page for doodling imaginary towns, written in Stet. SPEC.md has the brief.
