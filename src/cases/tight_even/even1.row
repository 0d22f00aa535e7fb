K$$$$$$$$K$$$$$$$$K$$$$$$$$K$$$$$$$$K$$$$$$$$K$$$$$$$$K$$$$$$$$K$$$$$$$$K$$$$$$$$K$$$$$$$$K$$$$$$$$K$$$$$$$$K$$$$$$$$K$$$$$$$$K$$$$$$$$K$$$$$$$$K$$$$$$$$K$$$$$$$$K$$$$$$$$K$$$$$$$$K$$$$$$$$K$$$$$$$$K$$$$$$$$K$$$$$$$$K$$$$$$$$K$$$$$$$$K$$$$$$$$K$$$$$$$$K$$$$$$$$K$$$$$$$$K$$$$$$$$K$$$$$$$$K$$$$$$$$K$$$$$$$$K$$$$$$$$K$$$$$$$$K$$$$$$$$J%$$$$$$$J%$$$$$$$I%$$$$$$$I&$$$$$$$I&$$$$$$$H'$$$$$$$H'$$$$$$$G($$$$$$$G($$$$$$$F($$$$$$$F)$$$$$$$F)$$$$$$$E*$$$$$$$E*$$$$$$$D+$$$$$$$D+$$$$$$$C+$$$$$$$C,$$$$$$$C,$$$$$$$B-$$$$$$$B-$$$$$$$A.$$$$$$$A.$$$$$$$@.$$$$$$$@/$$$$$$$@/$$$$$$$?0$$$$$$$?0$$$$$$$>1$$$$$$$>1$$$$$$$>1$$$$$$$=2$$$$$$$=2$$$$$$$<3$$$$$$$<3$$$$$$$;4$$$$$$$;4$$$$$$$;4$$$$$$$:5$$$$$$$:5$$$$$$$96$$$$$$$96$$$$$$$87$$$$$$$87$$$$$$$87$$$$$$$78$$$$$$$78$$$$$$$69$$$$$$$69$$$$$$$59$$$$$$$5:$$$$$$$5:$$$$$$$4;$$$$$$$4;$$$$$$$3<$$$$$$$3<$$$$$$$2<$$$$$$$2=$$$$$$$2=$$$$$$$1>$$$$$$$1>$$$$$$$0?$$$$$$$0?$$$$$$$/?$$$$$$$/@$$$$$$$/@$$$$$$$.A$$$$$$$.A$$$$$$$