/* The types that a release may use without declaring them. */
typedef _Bool bool;
typedef signed char int8_t;
typedef unsigned char uint8_t;
typedef short int16_t;
typedef unsigned short uint16_t;
typedef int int32_t, wchar_t;
typedef unsigned int uint32_t;
typedef long int64_t, intmax_t, intptr_t, ptrdiff_t, ssize_t;
typedef unsigned long uint64_t, uintmax_t, uintptr_t, size_t;
