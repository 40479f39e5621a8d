# Which Manuals Does This Touch
A broker that sends a changed passage to the editors whose machine variants could include it.
