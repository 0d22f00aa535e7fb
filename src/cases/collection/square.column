1-3?E@5-0;DC8/.8BD<1-4?E?4-1<DB7./9CD;0-5@E?4-1<DB8/.7BE=2-2=EB7..8BE=2-2=DB8/.6AE?4-1;DC:0-5?E@5./9CD<1-3>EB7..7BE>3-1<DC9/-5@E@5-0:CD<1-3>EA7..8BE>3-1<DC9/.6AE?4-0;DC:0-5@E@4-0;DC:0-5@E?4-0;DC:0-5@E?4-1;DC:/.6@E?4-1;DC:0-5@E?4-0;DC:0-5@E@5-0:CD;1-4?EA6./9CD<2-3>EB7..7BE>3-1<DC9/.5@E@5-0:CD<1-3>EB7..7AE>3-1;DC:0-4?EA6./8BE=3-1<DC:0-4?EA6./8BE>3-1;DD;1-3>EB8/.6AE@5-/9CD=2-1<DC:0-4>EB7/.6AE@5./8BE>3-1;CD<1-2=DC:0-4?EB7/.6@E@5./8BE>3-1;DD;0-4>EB7..7AE>3-1