$$$/O$$$$$$$$2L$$$$$$$$4J$$$$$$$$4J$$$$$$$$1N$$$$$$$$*U$$$$$$$$$V)$$$$$$$$J5$$$$$$$$=C$$$$$$$$/Q$$$$$$$$$U*$$$$$$$$D<$$$$$$$$0Q$$$$$$$$$O2$$$$$$$$5L$$$$$$$$$P1$$$$$$$$4M$$$$$$$$$L5$$$$$$$$,V$$$$$$$$$=E$$$$$$$$$J8$$$$$$$$$R1$$$$$$$$$V-$$$$$$$$$Y*$$$$$$$$%Z($$$$$$$$*X$$$$$$$$$4N$$$$$$$$$C?$$$$$$$$$V+$$$$$$$$8I$$$$$$$$$R/$$$$$$$$7I$$$$$$$$$U,$$$$$$$$@@$$$$$$$$1O$$$$$$$$'X$$$$$$$$$X&$$$$$$$$W'$$$$$$$$X&$$$$$$$$X&$$$$$$$$V)$$$$$$$$N1$$$$$$$$A?$$$$$$$$-T$$$$$$$$$I8$$$$$$$$*W$$$$$$$$$@A$$$$$$$$$W*$$$$$$$$;E$$$$$$$$$Z&$$$$$$$$G8$$$$$$$$:E$$$$$$$$0N$$$$$$$$)U$$$$$$$$$X'$$$$$$$$N1$$$$$$$$?B$$$$$$$$'Z$$$$$$$$$>D$$$$$$$$$M5$$$$$$$$$V-$$$$$$$$&Z&$$$$$$$$.U$$$$$$$$$8J$$$$$$$$$G;$$$$$$$$$Z'$$$$$$$$=C$$$$$$$$$Z'$$$$$$$$C=$$$$$$$$,U$$$$$$$$$H9$$$$$$$$)Y$$$$$$$$$9J$$$$$$$$$BA$$$$$$$$$E?$$$$$$$$$CA$$$$$$$$$@D$$$$$$$$$?D$$$$$$$$$B@$$$$$$$$$L6$$$$$$$$&Z%$$$$$$$$=D$$$$$$$$$X(