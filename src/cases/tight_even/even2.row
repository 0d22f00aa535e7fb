$$$$$D+$$$$$$$D+$$$$$$$C,$$$$$$$C,$$$$$$$B,$$$$$$$B-$$$$$$$B-$$$$$$$A.$$$$$$$A.$$$$$$$@/$$$$$$$@/$$$$$$$?/$$$$$$$?0$$$$$$$?0$$$$$$$>1$$$$$$$>1$$$$$$$=2$$$$$$$=2$$$$$$$<2$$$$$$$<3$$$$$$$<3$$$$$$$;4$$$$$$$;4$$$$$$$:5$$$$$$$:5$$$$$$$:5$$$$$$$96$$$$$$$96$$$$$$$87$$$$$$$87$$$$$$$78$$$$$$$78$$$$$$$78$$$$$$$69$$$$$$$69$$$$$$$5:$$$$$$$5:$$$$$$$4;$$$$$$$4;$$$$$$$4;$$$$$$$3<$$$$$$$3<$$$$$$$2=$$$$$$$2=$$$$$$$1=$$$$$$$1>$$$$$$$1>$$$$$$$0?$$$$$$$0?$$$$$$$/@$$$$$$$/@$$$$$$$.@$$$$$$$.A$$$$$$$.A$$$$$$$-B$$$$$$$-B$$$$$$$,C$$$$$$$,C$$$$$$$+C$$$$$$$+D$$$$$$$+D$$$$$$$*E$$$$$$$*E$$$$$$$)F$$$$$$$)F$$$$$$$)F$$$$$$$(G$$$$$$$(G$$$$$$$'H$$$$$$$'H$$$$$$$&I$$$$$$$&I$$$$$$$&I$$$$$$$%J$$$$$$$%J$$$$$$$$K$$$$$$$$K$$$$$$$$K$$$$$$$$K$$$$$$$$K$$$$$$$$K$$$$$$$$K$$$$$$$$K$$$$$$$$K$$$$$$$$K$$$$$$$$K$$$$$$$$K$$$$$$$$K$$$$$$$$K$$$$$$$$K$$$$$$$$K$$$$$$$$K$$$$$$$$K$$$$$$$$K$$$$$$$$K$$$$$$$$K$$$$$$$$K$$$$$$$$K$$$$$$$$K$$$$$$$$K$$$$$$$$K$$$$$$$$K$$$$$$$$K$$$$$$$$K$$$$$$$$K$$