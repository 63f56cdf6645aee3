#include <stdint.h>

opaque struct canvas { int width, height; };

enum blend { BLEND_NONE, BLEND_ALPHA, BLEND_ADD };

struct point { int32_t x, y; };

struct shape {
  struct point origin;
  enum blend blend;
  struct shape *next;
};

struct canvas *canvas_open(int width, int height);
void canvas_draw(struct canvas *canvas, const struct shape *shapes);
