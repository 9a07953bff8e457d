.warnings { display: block; overflow-wrap: anywhere }
