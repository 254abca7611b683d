# Shade
A server that maps the shade on a roof from its solar panels' output. SPEC.md has the brief.
