T<)2JQ?+0IXJ0*>QJ3)<TT<*2JQ?+0IXJ0*>QJ3)<TT<*2JQ?+0IXJ0*>QJ3);TT=*2JQ?+/IXJ1*>QK3);TU=*2IQ?+/IXJ1*>QK3);SU=*2IQ?+/HXK1*=QK3);SU=*1IQ@+/HXK1*=QK4);SU=*1IQ@+/HXK1*=QK4):SU>*1IQ@+/HXK1*=PK4):SU>*1IR@+/HXK2*=PK4):SU>*1HR@+.GXL2*<PL4):SU>*1HRA+.GXL2*<PL5)9RU?*1HRA,.GXL2*<PL5)9RU?*0HRA,.GXL2*<PL5)9RV?*0HRA,.GXL2*<PL5)9R