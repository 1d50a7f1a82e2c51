// The records that shop.schema describes. build.sh compiles them for i386 and for x86-64, and
// copies each program's memory to a file, so that a C compiler is the judge of both layouts.

struct Link { struct Link *next, *previous; };
struct Line { unsigned short product; long cents; };

struct Customer {
  unsigned tag;
  char name[10];
  long balance;
  struct Link orders;
};

struct Order {
  unsigned tag;
  signed char priority;
  double weight;
  unsigned long serial;
  struct Customer *customer;
  struct Link link;
  struct Line lines[2];
  long *largest;
};

struct { struct Customer ann; struct Order orders[3]; struct Customer bo; } shop = {
  {1, "Ann", -1250, {&shop.orders[0].link, &shop.orders[1].link}},
  {
    {2, -1, 0.5, 0xffffffff, &shop.ann, {&shop.orders[1].link, &shop.ann.orders},
      {{7, 2147483647}, {9, -2147483647 - 1}}, &shop.orders[0].lines[0].cents},
    {2, 3, -12.25, 0x80000000, &shop.ann, {&shop.ann.orders, &shop.orders[0].link},
      {{65535, -1}, {8, 499}}, &shop.orders[1].lines[1].cents},
    {2, 0, 1e300, 3, &shop.bo, {&shop.bo.orders, &shop.bo.orders}, {{0, 0}, {0, 0}}, 0},
  },
  {1, "Bo", 300, {&shop.orders[2].link, &shop.orders[2].link}},
};
