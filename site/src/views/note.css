.note { display: block; font-size: 0.875em; white-space: pre-wrap; overflow-wrap: anywhere }
