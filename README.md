# provenance

A command that turns prose histories of an artwork's ownership into timelines, and back.
