#ifndef CANVAS_H
#define CANVAS_H

struct canvas { int width, height; };

enum blend { BLEND_NONE, BLEND_ALPHA, BLEND_ADD };

struct point { int x, y; };

struct shape {
  struct point origin;
  enum blend blend;
  struct shape *next;
};

struct canvas *canvas_open(int width, int height);
void canvas_draw(struct canvas *canvas, const struct shape *shapes);
void _canvas_flush(struct canvas *canvas);

#endif
