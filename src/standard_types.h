/* The types that a release may use without declaring them. */
typedef _Bool bool;
typedef signed char int8_t;
typedef unsigned char uint8_t;
typedef short int16_t;
typedef unsigned short uint16_t;
typedef int int32_t, wchar_t;
typedef unsigned int uint32_t;
typedef long int64_t, intmax_t, intptr_t, ptrdiff_t, ssize_t;
typedef unsigned long uint64_t, uintmax_t, uintptr_t, size_t;

/* GCC has these built in, and system headers use them. */
typedef __int128 __int128_t;
typedef unsigned __int128 __uint128_t;
typedef float _Float32;
typedef double _Float64, _Float32x;
typedef long double _Float64x;
typedef __float128 _Float128;
typedef struct __va_list_tag {
  unsigned int gp_offset, fp_offset;
  void *overflow_arg_area, *reg_save_area;
} __builtin_va_list[1], va_list[1];
