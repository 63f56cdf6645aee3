#ifndef CANVAS_H
#define CANVAS_H

struct canvas { int width, height, dirty; };

enum blend { BLEND_NONE, BLEND_ALPHA, BLEND_ADD };

struct point { int x, y, z; };

struct shape {
  struct point origin;
  enum blend blend;
  struct shape *next;
};

struct canvas *canvas_open(int width, int height, int flags);
struct canvas *canvas_open_v1(int width, int height);
void canvas_draw(struct canvas *canvas, const struct shape *shapes);

#endif
