# Only the library itself calls these.
private _canvas_*
# Callers only hold a pointer to a canvas.
opaque struct canvas
# Old programs are linked to the version that was kept for them.
redirect canvas_open to canvas_open_v1
