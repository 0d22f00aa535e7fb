5MSL4+0GUQ>-+:PPF6*1JUM9+/?URE-%6KYL9(.BQUF1)5KSO8++=OUE2+1ISN<..:LRJ6*0ESTB.%5HTM<,';PUH5&0BSTB-&5JUO:+)@QXG0)4EQP;+,<QUG4)1HRO9+/@OQC2*3MVM9(1EVP;,.=PTD/):KUM7&0CTK9+-=RU@1*4NUL2-2HTP=+,AQTE/*8LWM6&-FWT>-*<NSI4-4CVN<,)BQSJ/,2FVQ?+,:OUJ4'/FSR?/)4KTM5)0DRUA/(3JTK='/CSUC/,8HVN=*.<PSI2*2HUV=/*:JXF8&.CQSB.*9KUN:-.=QRG3)2HUR:-)8MVG:+.@PVA/)5OXK8--=PVD115GVL9**?QSF2)8MTN6'.DWSD++<LUJ8'0HVP;+1>SVAORPQOPPTQQSQPRMPQPPPNRORNURLMMOOSTMOLNPQQSNOQRPQSOQNRMQUPOQQOOPPNQOPOMLSNOPRPNRQOPPUQNPMQRRQOPOPMKPONOQORQNSRNPNPRONQNPRQOORSOPONNORRTOMQMNRRRNRQOQSOTQPLNNNQRPPPNOTNRRPRPOPRPKPPPPPTQQMONNONMOQOQSNPQMPOSOQQMNROSONOSPUMOQPOQNRPOOOPLONNSQOQXE0)2DWQA/*4IWQ=-.:LUP8.-?PVI3(.BTRA.)8JUP9*,=PUC0(.IRO<)*CPSD1(1JSO;,/>SSD.-9NZI6'.CUOB-,@QSF6+2KVO9(*>RQA/(8JVO7).GVT>/*;JUI6,5HTP?(+9NUG.(0JUR7+1>RQC3'3LXO5(.<ORE,$3HTM;),>RR@/)4LQP:-,<OTH7,/CRQ?1)6JTM;)*:OTN7)-:NSI9(,@POG5--;OUG1(-BRRJ7)/>NVH6+/EMTI3)1DUVF1*1HUO>.&1IUP?-):KWJ8)1@TTE.,2GUN9+1<OUG3(0DTQ=/+;OVA3*8ISK<+-ASTA0(5MRH4(-GUW>,,?NWH2(4GVN<+0@PSD.(7FTM4,,BUPB-+;KSH6+3FSR<+,=OWG4-5KRN9).>SVA2,8IUO9*0AOTC0(5JRL<--8OYG5*4CVRD2&6HVM>/&5FSRA3,5LRQB004DVRB3&/BXTD