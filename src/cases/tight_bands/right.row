M$$$$$$$$$M3$$$$$$$$0Q$$$$$$$$$F<$$$$$$$$$W+$$$$$$$$.T$$$$$$$$$6M$$$$$$$$$:I$$$$$$$$$=G$$$$$$$$$?D$$$$$$$$$D>$$$$$$$$$N4$$$$$$$$&Z%$$$$$$$$:G$$$$$$$$$R/$$$$$$$$6K$$$$$$$$$Q/$$$$$$$$9H$$$$$$$$$Z&$$$$$$$$J5$$$$$$$$A>$$$$$$$$<C$$$$$$$$;C$$$$$$$$<B$$$$$$$$<B$$$$$$$$:E$$$$$$$$2M$$$$$$$$%Z%$$$$$$$$G:$$$$$$$$-T$$$$$$$$$D=$$$$$$$$$Z'$$$$$$$$;F$$$$$$$$$U,$$$$$$$$>B$$$$$$$$+T$$$$$$$$$T+$$$$$$$$J5$$$$$$$$C<$$$$$$$$<C$$$$$$$$2M$$$$$$$$$Y($$$$$$$$A@$$$$$$$$$X*$$$$$$$$1Q$$$$$$$$$:I$$$$$$$$$@B$$$$$$$$$H;$$$$$$$$$R0$$$$$$$$+W$$$$$$$$$>C$$$$$$$$$W*$$$$$$$$>C$$$$$$$$'Z$$$$$$$$$F;$$$$$$$$,U$$$$$$$$$B?$$$$$$$$$S0$$$$$$$$&Z'$$$$$$$$)Z%$$$$$$$$'Z'$$$$$$$$$Z*$$$$$$$$$Y*$$$$$$$$&Z&$$$$$$$$0R$$$$$$$$$AA$$$$$$$$$W*$$$$$$$$<E$$$$$$$$$Y'$$$$$$$$A?$$$$$$$$*V$$$$$$$$$M3$$$$$$$$;D$$$$$$$$-R$$$$$$$$$X'$$$$$$$$N1$$$$$$$$D;$$$$$$$$;D$$$$$$$$3K$$$$$$$$-R$$$$$$$$'W$$$$$$$$$Y%$$$$$$$$W($$$$