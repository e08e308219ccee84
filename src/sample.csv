number,code,kind,stage,pages,title,authors,doubt
2,JC-0371,review,finished,24,Single-atom catalysts for CO₂ electroreduction,"L. Okafor, M. Brandt",
2,JC-0388,article,finished,11,Chiral phosphoric acids in atroposelective biaryl coupling,"S. Iyer, T. Nakamura",
2,JC-0392,communication,finished,4,A room-temperature route to borylated azetidines,"E. Castellanos, P. Novák",
2,JC-0402,article,finished,9,Water clusters at graphene edges by cryogenic STM,"H. Lindqvist, Y. Zhou",
3,JC-0460,editorial,finished,2,On reporting negative results in catalysis,R. Adeyemi,
3,JC-0409,article,finished,12,Nickel-catalyzed cross-electrophile coupling of aryl triflates,"K. Watanabe, A. Ferreira",
3,JC-0415,communication,finished,4,An air-stable bismuth(I) carbene adduct,"J. Moreau, D. Kowalski",
3,JC-0421,article,corrections,10,Operando Raman study of lithium–sulfur cathodes,"N. Haddad, C. Weiss",
3,JC-0398,review,author_proofs,26,Metal–organic frameworks for direct air capture,"F. Rossi, B. Mensah, X. Liu",The authors want to add two tables of uptake data.
3,JC-0427,article,finished,9,Photoredox decarboxylation in continuous flow,"G. Petrov, I. Santos",
3,JC-0431,communication,finished,5,Mechanochemical synthesis of halide perovskites,"M. Chen, O. Dahl",
3,JC-0434,article,finished,13,Directed evolution of a carbene transferase,"V. Raman, L. Fischer",
3,JC-0440,perspective,typesetting,8,What machine-learned potentials still get wrong,"A. Volkov, S. Kim",Figure 3 is being redrawn.
3,JC-0443,article,finished,11,Self-healing polyurethanes with dynamic diselenide bonds,"Z. Hussain, W. de Vries",
3,JC-0458,correction,finished,1,Correction to “Solvent effects in S–N bond formation”,"U. Eze, M. Laurent",
4,JC-0447,article,copyediting,14,Total synthesis of a strained cyclophane alkaloid,"T. Berg, R. Gupta",The supporting spectra may move into the text.
4,JC-0451,communication,author_proofs,4,Spin crossover in an iron(II) cage,"C. Duarte, J. Park",
4,JC-0455,review,accepted,22,Deep eutectic solvents in metal recovery,"B. Yilmaz, E. Olsen",This is estimated from the word count.
