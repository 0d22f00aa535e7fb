1+/:BB8.,3>C?5,-6AC<1+0:BB8.,3=C?5,-6@C=2,/9BB:/+1<CA7.,3>C?5,-6@C=3,.8AC;1+0:BB9/,1<CA7-,4?C>3,.8AC:/+2=C?5,.8AB:/,3>C>2+0;C@5,-8BB9.,4?C<1+1=C?4,/:BA7--6AC:/,3>C=2+0<C@5,.9BB8.,5@C;0,2>C>2,0;CA6--7AC:/,3>C>3,/9BB9.,3>C?4,.8AC;0+0;CA7.,3>C?4,-6@C<1+/:BB9/,2=C@6-,5?C>3,.8BC:0+1<CA7-,4?C>3,.8AC;0+1;CA7.,4?C>4,.7AC<1+0:BB9/,2<CA7.,3>C@5-,5?C?4,-6@C>3,-7@C=2,.8AC<1,/9BC;0+0:BB9/+1<CA8.,3=C@6-,5?C>4,.7AC<1+/9BB:/+1<CA7.,3>C?4,-7AC<1+0:CB8.,3>C?4,.8AC:/+2=C@