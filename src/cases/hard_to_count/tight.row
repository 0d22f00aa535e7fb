Z'$$$$$$$$?A$$$$$$$$$Z&$$$$$$$$@A$$$$$$$$%Z&$$$$$$$$@A$$$$$$$$%Z%$$$$$$$$@@$$$$$$$$&Z%$$$$$$$$A@$$$$$$$$&Z%$$$$$$$$A?$$$$$$$$'Z$$$$$$$$$B?$$$$$$$$'Z$$$$$$$$$B>$$$$$$$$'Y$$$$$$$$$C>$$$$$$$$(Y$$$$$$$$$C>$$$$$$$$(X$$$$$$$$$C=$$$$$$$$)X$$$$$$$$$D=$$$$$$$$)X$$$$$$$$$D<$$$$$$$$*W$$$$$$$$$E<$$$$$$$$*W$$$$$$$$$E<$$$$$$$$*