.break-notice { background: #6fe3d6; overflow-wrap: anywhere }
