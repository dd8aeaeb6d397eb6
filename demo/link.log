kernel.o: in function `_K5kmainFE.cold':
kernel.c:(.text._K5kmainFE+0x10): undefined reference to `_K4swap3Vec1TG_dLCE'
kernel.c:(.text._K5kmainFE+0x24): undefined reference to `_KERNEL_END'
